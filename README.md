# rota

Plans a month of early, late and night shifts in the terminal.
