#!/bin/sh
# The tests make their charts in native code, and the page makes its own in JavaScript. This holds
# the JavaScript to the same hashes, for every code.
cd "$(dirname "$0")/../.." || exit 1
exec stet test --js site/src/weather/chart.tests --only "every code gives the chart"
