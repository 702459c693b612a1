brand #2457d6
paper #ffffff
ink #1b2330
