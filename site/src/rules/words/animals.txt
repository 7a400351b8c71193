alpaca ant ape baboon badger bat bear beaver bee beetle bison boar buffalo bull camel cat cheetah
chimp cobra cougar cow coyote deer dingo dog donkey elk ferret fox frog gazelle gecko gerbil gibbon
giraffe goat gopher gorilla hamster hare hippo horse hyena iguana jackal jaguar kitten koala lamb
lemur leopard lion lizard llama lynx meerkat mole monkey moose moth mouse mule newt otter panda
panther pig pony puma puppy python rabbit raccoon rat rhino sheep skunk sloth slug snail snake
spider tiger toad viper wasp weasel wolf wombat worm yak zebra

adder agouti aphid asp ass beagle boa bobcat bonobo buck bug bulldog bunny burro caiman calf caribou
cattle chamois cicada civet coati collie colt corgi cricket cub doe earwig echidna eland ermine ewe
fawn filly firefly flea fly foal gator gnat gnu grizzly heifer hog hornet hound husky ibex impala
insect kid kudu ladybug leech lemming locust loris louse macaque maggot mamba mammoth mantis mare
marmot marten midge mink muskrat mustang ocelot okapi opossum oryx piglet pika polecat poodle possum
pug pup ram roach sable serval shrew skink sow spaniel stag steer stoat tapir termite terrier tick
vixen vole wallaby warthog weevil wildcat zebu
