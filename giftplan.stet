// Matches expenses to gifts that were given for particular purposes.
