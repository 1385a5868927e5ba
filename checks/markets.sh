# Sets `markets` to the name of every market in bench/markets.stet, so that no script skips one.

markets=$(stet run checks/list_markets.stet)
: "${markets:?no market was listed}"
