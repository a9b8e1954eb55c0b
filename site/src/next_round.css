.next-round { align-items: stretch }
