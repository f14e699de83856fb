Ìt8-ªPŠT™E"eS÷×Iä‡ûn7TòĞ×2adªßìÁ