amber aqua azure beige black blue bronze brown copper coral cream crimson cyan emerald gold gray
green indigo ivory jade khaki lemon lilac lime magenta maroon mauve navy olive orange peach pink
plum purple red rose ruby rust scarlet sepia silver tan teal violet white yellow

apricot ash auburn blond blonde blush brass brick buff canary caramel carmine cerise cherry claret
cobalt coffee dun ebony ecru fawn fuchsia garnet ginger golden grey hazel honey jet mint mocha moss
mustard ocher ochre onyx orchid pearl pewter puce russet sable saffron sage salmon sand sienna sky
slate steel taupe tawny topaz umber wine
