.details { display: grid; flex: 1; min-width: 0; line-height: 1.3 }

/* "(you)" goes under a name that leaves it no room. */
.who { display: flex; flex-wrap: wrap; gap: 0 0.25em; min-width: 0 }
