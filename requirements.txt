# files: legacy/ranch_book.py
