
2754693147 15205 19 2 10563
