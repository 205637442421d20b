title,author,year,pages
Pride and Prejudice,Austen,2003,432
Emma,Austen,1966,474
Persuasion,Austen,1998,249
Northanger Abbey,Austen,1933,251
Great Expectations,Dickens,1996,505
Bleak House,Dickens,1971,1017
Hard Times,Dickens,2008,321
Oliver Twist,Dickens,1949,554
David Copperfield,Dickens,1981,882
Middlemarch,Eliot,1994,904
Silas Marner,Eliot,1967,262
Jane Eyre,Brontë,2006,532
Wuthering Heights,Brontë,1959,416
Moby-Dick,Melville,1988,720
Dracula,Stoker,1993,488
Frankenstein,Shelley,2012,280
Crime and Punishment,Dostoevsky,1951,671
Poems,Dickinson,1924,152
Poems,Keats,1978,121
Walden,Thoreau,2004,352
