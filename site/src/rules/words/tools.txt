anvil awl axe brush chisel clamp crowbar drill file hacksaw hammer hatchet hoe jack knife ladder
lathe level lever mallet pick plane pliers rake ruler sander saw scythe shears shovel sickle spade
spanner tongs trowel vise wrench

adze auger bellows bevel bit blade brace broom caliper cleaver compass cutter dibber fork funnel
gauge gimlet gouge grater grinder hook hose iron jigsaw ladle machete mattock maul mop mower needle
peeler pestle pickax pickaxe pincers plough plow plunger pulley pump punch rasp ratchet razor reamer
roller router scalpel scoop scraper sieve sledge snips socket spatula spoon square stapler tape
torch trimmer vice wedge whisk winch
