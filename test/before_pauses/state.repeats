!©ä¬nÎºmÏÍx:;¯“Âä7ÆîRt”‚Ä«DÅRK“–-