anchovy bass clam cod coral crab dolphin eel haddock halibut herring krill lobster manatee marlin
mussel narwhal octopus orca oyster prawn ray salmon sardine scallop seal shark shrimp sole sponge
squid trout tuna turtle urchin walrus whale

abalone anemone beluga blenny bonito bream catfish cockle conch conger cowrie dab dogfish dory
dugong fish fluke goby grouper hagfish hake lamprey limpet ling mako manta minke mollusc mollusk
moray mullet oarfish otter perch plaice pollock polyp puffer remora sawfish shad skate smelt snapper
sprat sunfish tarpon turbot wahoo whelk whiting winkle wrasse
