#!/bin/sh
# Tests run as native code, but a player's puzzle is built by JavaScript. So check the pins there too.
exec stet test --js --only 'stays the same' site/src/rules/flights.tests
