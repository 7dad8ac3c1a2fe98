// The saved inspections that this browser has and the page can't read.
