430 932
