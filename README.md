# Fighting Combo Notebook

A terminal editor for design notes that checks the combos written among them.
