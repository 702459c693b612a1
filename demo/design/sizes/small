320 568
