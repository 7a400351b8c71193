actor agent artist author baker banker barber builder butcher butler cashier chef clerk clown coach
cook dancer dentist diver doctor driver editor farmer florist guard guide janitor judge lawyer maid
mason mayor miner model nanny nurse painter pilot plumber poet porter potter priest ranger sailor
singer soldier spy surgeon tailor teacher tutor usher vet waiter writer

acrobat actress actuary admiral aide analyst athlete bailiff barista barman bellhop bishop boxer
brewer broker buyer cabbie caddie captain carer caterer chemist cleaner cobbler coder comic cooper
cop coroner courier cowboy critic curator dealer dean docker drummer dyer fireman fisher fitter
glazier grocer groom hunter imam intern jester jeweler jockey joiner juggler laborer logger mailman
manager medic midwife miller mime monk mover nun officer packer pastor pianist planner postman
printer rabbi rancher realtor referee roofer scout scribe seller senator server sheriff smith
steward stylist tanner teller tester tiler trader trainer trucker typist umpire valet vendor vicar
warden weaver welder
