
623391476 6340 15 2 5860
