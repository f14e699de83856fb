?KÚñ/GÕpzDx…ìêv½	ÜÃŠ”-Ì9þ§ýàÚ