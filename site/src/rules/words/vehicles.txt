barge bicycle bike blimp boat bus cab canoe car cart chariot coach ferry glider gondola jeep jet
kayak limo lorry moped plane raft rocket scooter sedan ship shuttle sled sleigh tank tanker taxi
tractor train tram trolley truck van wagon yacht

airship ark auto balloon biplane bobsled buggy camper caravan chopper clipper coupe crane cruiser
cutter cycle dhow digger dinghy frigate galleon galley hearse jalopy junk kart ketch launch liner
metro minibus minivan pickup punt rover rowboat semi skiff sledge sloop steamer subway tandem
taxicab trailer trawler trike tug tugboat warship yawl
