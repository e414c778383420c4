# calibration
A Stet package that checks whether events given a 70% chance happen about that often.
