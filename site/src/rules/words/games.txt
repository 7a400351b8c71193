archery bingo bowling boxing bridge chess cricket croquet curling cycling darts diving fencing golf
hockey judo karate marbles poker polo pool rowing rugby running sailing skating skiing snooker
soccer squash sudoku sumo surfing tag tennis

aikido bocce boules bowls canasta cards catch craps dice discus euchre fishing frisbee futsal hearts
hiking hurdles hurling jacks javelin jogging kendo keno lotto ludo luge mahjong mancala netball
pinball racing rafting rally relay riding rodeo rummy shogi skeet slalom snap spades sprint tenpin
whist yoga
