
790421853 27767 51 2 4952
