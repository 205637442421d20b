name,writer,published,length
PRIDE AND PREJUDICE,AUSTEN,2003,432
EMMA,AUSTIN,1967,474
PERSUASION,AUSTEN,,249
MANSFIELD PARK,AUSTEN,1985,507
GREAT EXPECTATION,DICKENS,1996,505
BLEAK HOUSE,DICKENS,1970,1017
LITTLE DORRIT,DICKENS,2015,985
THE PARISH BOY'S PROGRESS,DICKENS,1949,554
MIDDLE MARCH,ELIOT,1995,900
JANE EYRE,BRONTE,2006,
AGNES GREY,BRONTE,1989,193
THE WHALE,MELVILLE,1988,
DRACULA,,1993,488
CRIME AND PUNISHMENT,DOSTOYEVSKY,1951,671
POEMS,,,
THE INVISIBLE MAN,WELLS,2005,192
NORTH AND SOUTH,GASKELL,1971,521
WALDEN,THOREAU,2004,224
