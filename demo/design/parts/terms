field monthly
text small_print
