apple apricot avocado banana bean beet berry cabbage carrot celery cherry coconut corn date fig
garlic grape guava kale kiwi leek lemon lentil lettuce lime mango melon okra olive onion orange
papaya parsnip pea peach pear pepper plum potato pumpkin radish raisin rhubarb spinach squash tomato
turnip yam

acai arugula cassava chard chicory chile chili chilli chive citron collard cress currant daikon
damson durian endive fennel gherkin ginger gourd jicama kumquat loquat lychee maize marrow pawpaw
pomelo prune quince rocket romaine satsuma shallot sloe sorrel soy soybean sprout spud sultana swede
tangelo taro yuzu
