acacia alder ash aspen aster bamboo beech birch cedar clover crocus cypress dahlia daisy elm fir
hazel heather holly iris jasmine juniper larch laurel lilac lily lotus maple oak orchid palm pansy
peony petunia pine poplar poppy redwood rose spruce teak thistle tulip violet walnut willow yew

almond aloe anemone apple azalea balsa banyan baobab bay begonia box broom cactus cherry coconut
cosmos cowslip dogwood ebony elder fig freesia fuchsia gentian ginkgo gorse gum hemlock hickory ivy
lemon lime linden lobelia lupin lupine mallow mango mimosa myrtle olive orange peach pear pecan
phlox pink plane plum rowan sage salvia sequoia sumac tansy verbena viola yarrow yucca zinnia
