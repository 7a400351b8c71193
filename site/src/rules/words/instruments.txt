banjo bass bassoon bell bongo bugle cello cornet cymbal drum fiddle flute gong guitar harp horn
kazoo lute lyre oboe organ piano piccolo sitar trumpet tuba ukulele viola violin whistle

bagpipe bells bodhran bongos cajon celesta chime chimes clarion claves conga cowbell cymbals djembe
drums erhu fife guiro kalimba kora koto maraca maracas marimba ocarina oud panpipe pipe pipes rattle
sax shawm snare spinet synth tabla tabor timpani viol zither
