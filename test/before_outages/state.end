
3163477088 15851 21 2 10643
