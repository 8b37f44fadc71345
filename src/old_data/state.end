
362492367 24570 34 2 4972
