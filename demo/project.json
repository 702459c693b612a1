{
  "screens": ["apply", "offer"],
  "languages": ["en", "de", "es"],
  "sizes": ["small", "large"],
  "reads": ["screens/{screen}", "words/{language}", "sizes/{size}", "theme"],
  "screen_reads": {"offer": ["parts"]},
  "steps": [
    {
      "name": "wording",
      "reads": ["screens/{screen}", "words/{language}", "parts"],
      "run": "awk -f \"$PREVIEW_PROJECT/tools/wording.awk\" words/* screens/*"
    },
    {
      "name": "layout",
      "reads": ["sizes/{size}"],
      "run": "awk -f \"$PREVIEW_PROJECT/tools/layout.awk\" sizes/* -"
    },
    {
      "name": "drawing",
      "reads": ["theme"],
      "run": "sleep 0.5; awk -f \"$PREVIEW_PROJECT/tools/drawing.awk\" theme -"
    }
  ],
  "extension": "svg"
}
