breeze breezy chilly cloud cloudy cold cyclone damp dew drizzle drought dry fog foggy frost frosty
gale gust hail haze heat hot humid ice icy mild mist misty monsoon rain rainbow rainy shower sleet
slush smog snow snowy squall storm stormy sun sunny thaw thunder tornado typhoon warm wet wind windy

arid balmy bleak blowy bolt bright brisk calm chill clear climate clouds cool deluge draft dreary
dull fair fine flood flurry freeze fresh frigid front gloomy gray grey gusty hazy icicle muggy murky
nippy showers showery sleety slushy smoggy soggy steamy sticky sultry tempest torrent twister wintry
zephyr
