// Ann has 3 times as many stickers as Ben. They have 128 in all.
// How many more does Ann have?
Ann [####|##|#######]  }
Ben [####]<--- ? --->  } 128
