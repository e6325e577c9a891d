# corners

A Stet package that restores lost survey corners by single and double proportionate measurement, in exact fractions of a link.
