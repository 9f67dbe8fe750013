// Finds how much water a reservoir can promise each year.

pub module
