(อดZ๖(๚iüzธuิ(\{ใGmฺโ๗ฎUฃงค