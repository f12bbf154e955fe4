#!/bin/sh
# Shares that couldn't be written must not look like a success.
if [ ! -w /dev/full ]; then
  echo "this machine has no /dev/full" > "$SKIP_FILE"
  exit 0
fi

cat > building.json <<'END'
{"period": {"first": "2026-06-01", "last": "2026-06-30"},
 "tariff": {"tiers": [{"above_liters": 0, "price": 120}]},
 "main_liters": 5000,
 "households": [{"name": "1A", "floor": 1, "residents": 1}]}
END

"$PROGRAM" building.json > /dev/full 2> errors.txt
code=$?
cat errors.txt
[ "$code" -eq 3 ] && grep -q "^one-meter: the output is incomplete" errors.txt
