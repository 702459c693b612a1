#!/bin/sh
# Plays a designer who selects a screen, and then drags the brand color around the color wheel.
set -e
echo '{"select": "offer"}'
for hue in $(seq 220 2 340); do
  sleep 0.2
  printf '{"write": {"theme": "brand hsl(%s,70%%,45%%)\\npaper #ffffff\\nink #1b2330\\n"}}\n' "$hue"
done
