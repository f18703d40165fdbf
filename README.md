# fontvote

Five build machines agree on one font release, or on none, even if one of them lies.
