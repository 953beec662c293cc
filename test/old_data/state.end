
3766285554 3304 8 2 2163
