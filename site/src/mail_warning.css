.mail-warning { max-width: none }
