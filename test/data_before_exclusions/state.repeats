ôÂ·QÂKQˆŒ¦5J:#³ƒ‰ü‰Ê™M]ÖÖ§R>Óÿ÷I‘