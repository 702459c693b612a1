title apply_title
text apply_intro
field amount
field income
button check_rate
