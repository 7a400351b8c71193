canary chicken condor crane crow cuckoo dodo dove duck eagle emu falcon finch goose gull hawk hen
heron jay kiwi lark macaw magpie osprey ostrich owl parrot peacock pelican penguin pigeon puffin
quail raven robin rooster seagull sparrow stork swallow swan swift thrush toucan turkey vulture wren

auk avocet bantam bittern bluejay booby budgie bunting bustard buzzard chick coot curlew cygnet
dipper drake dunlin dunnock egret eider fowl fulmar gander gannet goshawk gosling grackle grebe
grouse harrier hoopoe ibis jackdaw junco kea kestrel kite lapwing linnet loon mallard martin merlin
moa moorhen myna mynah oriole owlet peahen petrel pipit plover rail rhea rook shrike siskin skua
skylark snipe stilt tanager teal tern tit vireo wagtail warbler waxwing
