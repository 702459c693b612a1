title offer_title
text offer_intro
include parts/terms
button accept
