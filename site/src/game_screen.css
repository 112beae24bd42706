.invitation { align-items: center; justify-items: center; text-align: center; --jar-width: 6rem }
