id,name,father,mother
1,José Cury,,
2,Antônio Cury,1,
3,Clara Lima,,
4,Pedro Cury,2,3
5,Ana Cury,4,
