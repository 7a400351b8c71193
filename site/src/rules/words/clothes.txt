apron belt beret bikini blazer blouse bonnet boot cap cape cloak coat dress glove gown hat helmet
hood hoodie jacket jeans jersey kilt kimono mitten pants parka poncho robe sandal sari sash scarf
shawl shirt shoe shorts skirt slipper sneaker sock suit sweater tiara tie tights toga tunic turban
tuxedo uniform veil vest

anorak bandana bangle beanie bib boa bodice boots bowler bowtie boxers bra briefs brooch burka
caftan chinos clog clogs collar corset cravat crown earring fedora fez fleece frock garter girdle
glasses gloves goggles heels hijab hose jumper kaftan leotard loafer mask mitt mittens muff necktie
nightie pajamas pumps pyjamas ring sandals sarong shoes slacks slip smock socks stole top trilby
trunks tutu visor watch wig wrap
