# Field Link Budget Keeper
Keeps a correspondent in touch over patchy mobile and costly satellite links.
