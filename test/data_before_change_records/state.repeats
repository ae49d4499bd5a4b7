l“ìÉwI9ÜÍUmvøVöAõUÍ$÷Ý‘é'éj)øÞg