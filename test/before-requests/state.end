
2126456513 9653 19 2 4878
