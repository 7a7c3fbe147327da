iы;r=╘Aэт)И!ўю1Н▄╙┼ЄQ$ЖZїЗmе(Б