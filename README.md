# unmix
A Stet package that recovers independent signals from several mixtures of them, by FastICA.
