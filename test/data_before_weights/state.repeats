║¤ў┼Вы└Ж╞@.┼ёГa╔■VЗ,┤iv╢з╔d3_БC