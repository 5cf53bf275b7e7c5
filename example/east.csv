easting,northing
512330,7012405
512355,7012405
512355,7012420
512330,7012420
