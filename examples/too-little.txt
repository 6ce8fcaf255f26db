// The bars look alike, but nothing says that they are.
Ann [####|####]   }
Ben [    ?     ]  } 30
