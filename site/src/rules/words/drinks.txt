ale beer brandy cider cocoa coffee cola eggnog gin juice lager latte martini mead milk mocha port
punch rum sake shake sherry soda stout tea tequila tonic vodka water whiskey wine

bitter bourbon brew cava chai chianti claret cognac cordial cortado decaf gimlet grappa grog julep
kefir kvass lassi limeade liqueur liquor malt matcha mate merlot mezcal mimosa mojito nectar negroni
oolong ouzo perry pilsner pop porter rose rye sangria scotch seltzer shandy slushy soju spritz
squash toddy whisky
