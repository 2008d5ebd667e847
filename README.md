# Every Rivet Accounted For

A simulated riveting gang raises a skyscraper, while its clerk traces what each dropped rivet did to
the street below.
