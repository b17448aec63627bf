# counted

A Stet package that picks the results that count toward a total.
