h»ºT¸¤;Ìu‹,ƒ²þƒQ²JÒŒÞýÿ_ÔBû{üÏë”’+