·ëÁë¤MÌÿNPøÁZ¥˜	ii¢ˆZœ!^†õ¼é¯TÍ<U