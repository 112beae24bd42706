.pair { white-space: normal }
