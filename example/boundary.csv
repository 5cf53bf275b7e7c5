easting,northing
512305,7012405
512355,7012405
512355,7012420
512330,7012420
512330,7012435
512305,7012435
