easting,northing
512305,7012405
512330,7012405
512330,7012435
512305,7012435
